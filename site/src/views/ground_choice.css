.grounds { display: flex; gap: 6px }

/* A ground that many have marked grows wider, so that their names take two lines at most. */
.ground {
  display: flex;
  flex: 1 1 0;
  flex-direction: column;
  align-items: center;
  justify-content: start;
  gap: 0;
  min-width: min-content;
  min-height: 44px;
  padding: 5px 2px;
  border: 2px solid transparent;
  border-radius: 8px;
  color: var(--cream);
  line-height: 1.25;
  text-align: center;
}

.ground:has(.marks b:nth-of-type(4)) { flex-grow: 1.6 }
.lawn { background: #25401f }
.flowerbed { background: #47222f }
.patio { background: #543318 }
.ground:enabled:hover { border-color: var(--faint) }
.ground:enabled[aria-pressed="true"] { border-color: var(--gold) }
.ground[aria-pressed="true"] .name { color: var(--gold) }
.ground:disabled { opacity: 0.5 }

.facts, .marks { font-size: 0.75rem }
.facts { white-space: nowrap }
.marks { white-space: normal; color: var(--faint) }

/* Narrow. */
@media (max-width: 959px) {
  .grounds { gap: 3px }
  .ground { justify-content: center; padding: 1px; line-height: 1.15 }
  .ground:has(.marks) { justify-content: start }
  .name { font-size: 0.875rem }
  .facts, .marks { font-size: clamp(0.62rem, 3.1vw, 0.75rem) }
}
