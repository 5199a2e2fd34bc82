/* It stays in view along with the cards, and has a place of its own after them, so that all can be
   scrolled clear of it, and nothing that's tapped moves when it changes. */
.reminder {
  position: sticky;
  bottom: 6px;
  z-index: 4;
  display: flex;
  gap: 8px;
  align-items: baseline;
  margin-top: 10px;
  padding: 8px 10px;
  border: 1px solid #5b5590;
  border-radius: 14px;
  background: var(--secondary);
  box-shadow: var(--floating-shadow);
  font-size: 0.85rem;
}

strong { color: var(--bulb); font: italic 700 1.15em var(--font-heading) }
div { display: grid; gap: 3px }
p { margin: 0; line-height: 1.3 }
.clashes { color: var(--alarm) }

@media (width >= 1040px) {
  .reminder { display: none }
}
