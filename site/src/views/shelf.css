.workshop { flex: none }
.workshop[aria-current="true"], .workshop[aria-current="true"]:hover { background: var(--paper); color: var(--ink) }

.shelf { width: 46rem; max-width: calc(100vw - 1.5rem); background: #1c2447; color: var(--haze) }
header { display: flex; align-items: start; justify-content: space-between }
h2 { color: var(--paper); font-size: 1.5rem }
p { margin: 0; font-size: 0.88rem; overflow-wrap: anywhere }

.offer { display: flex; align-items: center; gap: 0.8rem }
.offer button { flex: none }
.bare { margin-top: 1rem; padding: 2rem 1rem; border: 1px dashed #ffffff38; border-radius: 8px; text-align: center }

ul { display: grid; grid-template-columns: repeat(auto-fill, minmax(min(17rem, 100%), 1fr)); gap: 0.5rem; padding: 0; outline: none; list-style: none }
ul:empty { display: none }
li { display: flex; align-items: center; margin: 0; padding-right: 0.3rem; border: 1px solid #ffffff24; border-radius: 8px; background: #ffffff0d }
li:hover { background: #ffffff1c }
li:has([aria-current="true"]) { border-color: var(--gold) }

.opener { display: grid; flex: 1; grid-template-columns: 3.6rem minmax(0, 1fr); gap: 0.7rem; align-items: center; padding: 0.5rem; background: none; text-align: start }
strong { display: block; color: var(--paper); font: bold 1.05rem/1.15 var(--font-heading); white-space: pre-wrap; overflow-wrap: anywhere }
small { color: var(--haze) }
b { color: var(--seal) }
