/* It stays in view even under a long diary. */
.hint { position: sticky; bottom: 10px; z-index: 5; border-color: var(--bulb); box-shadow: 0 4px 24px #000000aa }

@media (width < 1040px) {
  .hint { position: fixed; inset: auto 8px 8px }
}
