canvas { position: absolute; inset: 0; width: 100%; height: 100%; }

#valley { animation: surface 2.5s; }
#arcs.faded { opacity: 0.3; transition: opacity 2.5s; }

@keyframes surface { from { opacity: 0; } }
