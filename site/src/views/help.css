.help { width: 46rem; max-width: calc(100vw - 1.5rem); background: #1c2447; color: var(--haze) }
header { display: flex; align-items: center; justify-content: space-between }
h2 { font-size: 1.5rem }
h2, strong { color: var(--paper) }
.pages { display: flex; flex-wrap: wrap; gap: 1rem 2rem }
.pages > div { flex: 2 1 14rem; font-size: 0.88rem }
p { margin-top: 0.8rem }
ol { display: grid; flex: 3 1 20rem; gap: 0.6rem; padding-left: 1.2rem }
li::marker { color: var(--gold) }
