header { display: flex; align-items: center; gap: 0.25rem; min-height: 3.75rem }
h1 { margin-right: auto; font-size: 1.6rem }

@media (width < 50rem) {
  h1 { font-size: 1.25rem }
}

/* The buttons' words are kept for screen readers. */
@media (width < 44rem) {
  header { gap: 0 }
  .ghost { padding-inline: 0.625rem }

  span {
    position: absolute;
    width: 1px;
    overflow: hidden;
    clip-path: inset(50%);
    white-space: nowrap;
  }
}
