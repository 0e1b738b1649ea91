.occasion { display: grid; grid-template-columns: repeat(auto-fit, minmax(9rem, 1fr)); gap: 0.75rem; }
.kinds { display: flex; gap: 1rem; }
.kinds label { padding-block: 0.5rem; white-space: nowrap; }
