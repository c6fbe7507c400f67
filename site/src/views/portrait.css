svg { flex: none; width: var(--portrait, 2.4rem); overflow: visible }
g { transform-origin: center }

@media (prefers-reduced-motion: no-preference) {
  .cheering { animation: hop 0.35s 2 }
  .appalled { animation: shudder 0.15s 3 }
}

@keyframes hop { 50% { translate: 0 -5px } }
@keyframes shudder { 25% { rotate: -7deg } 75% { rotate: 7deg } }
