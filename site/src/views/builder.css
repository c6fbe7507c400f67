.builder { --portrait: 1.9rem; display: grid; grid-template-columns: minmax(0, 1fr); gap: 0.45rem }
.builder > * { margin: 0; outline: none }

.builder .heads { display: flex; justify-content: space-between }
ul { display: grid; gap: 0.25rem; padding: 0; list-style: none }
li { display: grid; grid-template-columns: auto minmax(0, 1fr) 4.2rem auto; gap: 0.4rem; align-items: center; margin: 0 }
li span { font: bold 1rem var(--font-heading) }

.absent { display: flex; flex-wrap: wrap; gap: 0.3rem }
.absent button { gap: 0.15rem; padding-inline: 0.35rem 0.5rem }
.builder .stores { display: flex; align-items: center; justify-content: space-between; margin-top: 0.3rem }
.stores label { display: flex; flex-direction: row; gap: 0.6rem; align-items: center }
.stores :global(input) { width: 4.2rem }
.girders { margin: 0; color: var(--haze); font-size: 0.8rem }

/* In one column, this goes under the tools, so that nothing in it can move the room. */
@media (width <= 1000px) {
  .builder { order: 1; padding: 0.85rem; border: 1px solid #ffffff24; border-radius: 8px; background: #ffffff0d }
}
