.right { color: var(--right); }
.wrong { color: var(--wrong); }
