/* Both forms. These rules reach into several files' views, so they aren't beside any one of them. */
.form-dialog { width: min(38rem, 100vw - 1.5rem); max-width: none; padding-bottom: 0; border-top: 5px solid var(--ink); }
.form-dialog form { max-width: none; }
.form-dialog h2 { font-size: 1.4rem; color: var(--ink); }
.form-dialog fieldset { display: grid; gap: 0.4rem; margin: 0; padding: 0; border: 0; outline: none; }
.form-dialog .pair { display: grid; grid-template-columns: repeat(auto-fit, minmax(11rem, 1fr)); gap: 0.75rem; }
.form-dialog .transit { margin-top: -0.75rem; }
.form-dialog .question { display: grid; grid-template-columns: minmax(0, 1fr) auto; gap: 0.3rem; }
.form-dialog .same-or-new { grid-column: 1 / -1; display: flex; flex-wrap: wrap; gap: 0.3rem 1.25rem; margin-bottom: 0.4rem; }
.form-dialog .same-or-new legend { margin-bottom: 0.3rem; font-size: 0.88rem; font-weight: 400; color: var(--muted-foreground); }
.form-dialog .questions .link, .form-dialog .came-back { justify-self: start; }
.form-dialog .mentions { display: grid; gap: 0.4rem; }
.form-dialog .answers small { margin-left: 0.3rem; white-space: nowrap; color: var(--muted-foreground); }

.form-dialog .aside {
  display: flex;
  flex-wrap: wrap;
  align-items: center;
  justify-content: space-between;
  gap: 0.3rem 1rem;
  font-weight: 400;
  color: var(--muted-foreground);
}
.form-dialog .aside input { width: auto; }

/* The buttons, and any refusal, stay in sight while a long form scrolls. */
.form-dialog footer { position: sticky; bottom: 0; flex-wrap: wrap; margin: 0; padding-block: 0.75rem 1.25rem; background: var(--popover); }
.form-dialog #mentions { scroll-margin-bottom: 14rem; }
.form-dialog footer .alert { flex-basis: 100%; }
