.notes { display: grid; gap: 0.5rem; }
h3 { margin: 0; color: var(--gold); }
.note { padding: 0.55rem 0.75rem; border-radius: 0.2rem; background: #ecd9a8; box-shadow: 0 0.2rem 0.6rem #0007; color: #33261a; rotate: -0.7deg; }
.note + .note { rotate: 0.6deg; }
.note p { margin: 0; font: 600 1rem/1.3 var(--font-heading); }
details { margin: 0.2rem 0 0; padding: 0; border: 0; font-size: 0.85rem; line-height: 1.35; }
summary { min-height: 0; padding: 0.15rem 0; font-size: 0.8rem; font-weight: 400; color: #654e26; }
