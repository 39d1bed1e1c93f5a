.picture { position: relative; scroll-margin-block: 4px }
.picture canvas { position: absolute; inset: 0; width: 100%; height: 100% }

/* Narrow. */
@media (max-width: 959px) {
  .picture { aspect-ratio: 3 / 2; width: 100%; max-height: 70dvh }
}
