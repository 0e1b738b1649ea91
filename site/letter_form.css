.letter-form { width: min(38rem, 100vw - 1.5rem); max-width: none; padding-bottom: 0; border-top: 5px solid var(--ink); }
.letter-form form { max-width: none; }
.letter-form h2 { font-size: 1.4rem; color: var(--ink); }
.letter-form fieldset { display: grid; gap: 0.4rem; margin: 0; padding: 0; border: 0; outline: none; }
.letter-form .pair { display: grid; grid-template-columns: repeat(auto-fit, minmax(11rem, 1fr)); gap: 0.75rem; }
.letter-form .transit { margin-top: -0.75rem; }
.letter-form .question { display: grid; grid-template-columns: minmax(0, 1fr) auto; gap: 0.3rem; }
.letter-form .same-or-new { grid-column: 1 / -1; display: flex; flex-wrap: wrap; gap: 0.3rem 1.25rem; margin-bottom: 0.4rem; }
.letter-form .same-or-new legend { margin-bottom: 0.3rem; font-size: 0.88rem; font-weight: 400; color: var(--muted-foreground); }
.letter-form .questions .link, .letter-form .came-back { justify-self: start; }
.letter-form .mentions { display: grid; gap: 0.4rem; }
.letter-form .answers small { margin-left: 0.3rem; white-space: nowrap; color: var(--muted-foreground); }

.letter-form .aside {
  display: flex;
  flex-wrap: wrap;
  align-items: center;
  justify-content: space-between;
  gap: 0.3rem 1rem;
  font-weight: 400;
  color: var(--muted-foreground);
}
.letter-form .aside input { width: auto; }

/* The buttons, and any refusal, stay in sight while a long form scrolls. */
.letter-form footer { position: sticky; bottom: 0; flex-wrap: wrap; margin: 0; padding-block: 0.75rem 1.25rem; background: var(--popover); }
.letter-form #mentions { scroll-margin-bottom: 14rem; }
.letter-form footer .alert { flex-basis: 100%; }
