/* It has a row of its own above the page, so that every control can be scrolled clear of it. */
.unsaved {
  position: sticky;
  top: 0;
  z-index: 1;
  display: flex;
  align-items: center;
  justify-content: center;
  gap: 0.5rem;
  min-height: var(--warning-height);
  padding-inline: 0.75rem;
  background: #fbca5c;
  color: #25150a;
  font-size: 0.875rem;
  line-height: 1.2;
}
