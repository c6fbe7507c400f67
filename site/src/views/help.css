.help { width: 46rem; max-width: calc(100vw - 1.5rem); background: #1c2447; color: var(--haze) }
header { display: flex; align-items: center; justify-content: space-between }
h2 { font-size: 1.5rem }
h3 { margin-block: 1.2rem 0.6rem; font-size: 1.2rem }
h2, h3, strong { color: var(--paper) }
.pages { display: flex; flex-wrap: wrap; gap: 1rem 2rem }
.pages > div { flex: 2 1 14rem; font-size: 0.88rem }
p { margin-top: 0.8rem }
ol { display: grid; flex: 3 1 20rem; gap: 0.6rem; padding-left: 1.2rem }
.annex { grid-template-columns: repeat(auto-fit, minmax(min(17rem, 100%), 1fr)); column-gap: 2.4rem }
.annex li { margin: 0 }
li::marker { color: var(--gold) }
