.deeds {
  --row-background: var(--paper);
  display: flex;
  flex: 1;
  flex-direction: column;
  gap: 0.6rem;
  min-height: 0;
  padding: 0.7rem 1rem;
}

.rows { flex: 1; min-height: 0 }
.people { white-space: normal }
.date, .row-link { white-space: nowrap }

@media (max-width: 900px) {
  .rows { flex: none; max-height: 26rem }
}
