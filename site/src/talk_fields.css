/* Each letter takes one row, with buttons that suit a thumb. */
.mark { display: grid; grid-template-columns: minmax(0, 1fr) auto auto; align-items: center; gap: 0.3rem; }
.mark + .mark { padding-top: 0.4rem; border-top: 1px solid var(--rule); }
.mark > :is(label, p) { grid-column: 1 / -1; }
.name { display: flex; flex-wrap: wrap; align-items: baseline; gap: 0 0.5rem; line-height: 1.3; }
.name .link { font-size: 0.82rem; }
.name small { flex-basis: 100%; overflow: hidden; text-overflow: ellipsis; white-space: nowrap; color: var(--muted-foreground); }
.choice { min-height: 2.75rem; padding-inline: 0.55rem; font-size: 0.85rem; }
.choice[aria-pressed="true"] { background: var(--together); color: var(--sheet); }
.choice.no[aria-pressed="true"] { background: var(--homeward); }

.tick { padding-block: 0.3rem; }
.answer { width: auto; margin-left: 1.6rem; }

@media (max-width: 26rem) {
  .choice { width: 3.9rem; padding: 0 0.5rem; line-height: 1.1; white-space: normal; overflow-wrap: normal; }
}
