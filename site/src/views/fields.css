input { width: 100%; min-width: 0; border-color: #ffffff30; background: #0b1026; color: var(--paper); text-overflow: ellipsis }
.title { margin-top: 0.35rem; padding-inline: 0.5rem; font: bold 1.25rem var(--font-heading) }
input[type="number"] { padding-inline: 0.5rem 0.2rem }
