.findings { display: grid; grid-template-columns: minmax(0, 1fr); gap: 1.5rem }
h2 { margin: 0 0 0.5rem; font-size: 1rem }

.zones { display: grid; grid-template-columns: repeat(auto-fill, minmax(15.5rem, 1fr)); gap: 0.5rem }

/* These blues are `zone` and `zone_rank` in inks.stet, and are meant to match them. */
.zone {
  display: grid;
  grid-template-columns: auto 1fr;
  align-items: center;
  gap: 0 0.6rem;
  padding: 0.55rem 0.7rem;
  border: 1px solid #1f9bde55;
  border-radius: 0.6rem;
  background: #1f9bde18;
  text-align: start;
}

.zone:hover { border-color: #1f9bde }

.rank {
  grid-row: span 2;
  width: 1.75rem;
  border-radius: 50%;
  background: #1178b8;
  color: white;
  font-weight: 700;
  line-height: 1.75rem;
  text-align: center;
  print-color-adjust: exact;
}

.screened { grid-column: 2; font-weight: 600 }
.aside { color: var(--muted-foreground); display: inline-block; min-width: 2.4rem }
.grade { display: inline-block; width: 4.2rem; margin-left: 0.3rem; padding-left: 0.35rem; border-left: 4px solid; text-align: start }
