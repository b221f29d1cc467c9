/* It comes last and sticks to the window's foot, so it's always in sight and moves nothing. */
#unsaved {
  position: sticky;
  bottom: 0.5rem;
  z-index: 5;
  display: grid;
  gap: 0.5rem;
  order: 4;
  margin: 0;
  box-shadow: 0 2px 12px rgb(0 0 0 / 25%);
}

p { margin: 0 }
