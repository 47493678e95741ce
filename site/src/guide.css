section { align-content: start; }
p { margin: 0.3rem 0 0; font-size: 0.9rem; line-height: 1.4; color: #bfd0da; }
section.raised { border-color: var(--gold); box-shadow: 0 0 1.5rem rgb(var(--metal) / 0.149); }

/* This keeps the panels below from jumping as the advice changes. */
@media (min-width: 60rem) {
  section { min-height: 8.5rem; }
}
