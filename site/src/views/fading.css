.features { display: grid; grid-template-columns: repeat(auto-fit, minmax(14rem, 1fr)); gap: 0.75rem; }

.feature { padding: 0.75rem; border: 1px solid var(--rule); border-radius: 8px; }
.first { border-color: var(--pen); box-shadow: 0 0 0 1px var(--pen); background: #fffcf3; }

.about-outline { --pen: #27598f; }
.about-color { --pen: #a85a0c; }
.about-markings { --pen: #74409a; }

header { display: flex; justify-content: space-between; align-items: center; }
h3 { margin: 0; color: var(--pen); font-size: 1.25rem; }
.total { margin: 0; color: var(--ink-soft); }
.example { display: grid; grid-template-columns: 3.4rem 3.4rem; font-size: 0.3rem; }
.fate { margin: 2.2rem 0 0; color: var(--pen); font-weight: bold; text-align: center; }
