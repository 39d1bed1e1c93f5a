.damage {
  display: flex;
  flex: 1;
  align-items: center;
  margin-inline: 14px;
  padding-left: 10px;
  border: 1px solid var(--gold);
  border-radius: 8px;
  line-height: 1.2;
}

span { flex: 1 }
button { flex: none }

/* The notice goes under the title, like the line that it replaces. */
@media (max-width: 1099px) {
  .damage { order: 1; flex: 100%; margin: 0; font-size: 0.85rem }
}
