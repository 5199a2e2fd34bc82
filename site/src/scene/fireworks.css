.firework {
  stroke: var(--cord);
  stroke-width: 2.5;
  stroke-linecap: round;
  opacity: 0;
  animation: burst 2s ease-out 3;
}

@keyframes burst {
  from { opacity: 1; transform: scale(0.05) }
  55% { opacity: 1 }
  to { opacity: 0; transform: translateY(12px) scale(1.15) }
}
