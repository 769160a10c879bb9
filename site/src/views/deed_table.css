.deeds {
  --row-background: var(--paper);
  display: flex;
  flex: 1;
  flex-direction: column;
  gap: 0.6rem;
  min-height: 0;
  padding: 0.7rem 1rem;
}

.rows { flex: 1; min-height: 0 }
.words, .row-link { overflow-wrap: anywhere; white-space: normal }
.date { white-space: nowrap }

@media (max-width: 900px) {
  .rows { flex: none; max-height: 26rem }
}
