.controls { display: flex; flex-wrap: wrap; gap: 0.5rem 2rem; align-items: center; padding: 0.6rem 1rem }
.controls > :global(.transport) { flex: 1 1 16rem }
.compare { display: flex; gap: 0.6rem; align-items: center; min-width: 0; white-space: nowrap }
.compare select { min-width: 0; max-width: 18rem }

.bill { display: grid; grid-template-columns: repeat(auto-fit, minmax(min(26rem, 100%), 1fr)); gap: 1rem }
.feature { container-type: inline-size }

.credits { display: flex; gap: 1rem; justify-content: space-between; margin-bottom: 1rem }
.credits h2 { font: 600 1.5rem/1.2 var(--font-heading) }

.parts { display: grid; grid-template-columns: minmax(0, 1fr); gap: 1.5rem 2.5rem; align-items: start }

@container (width > 52rem) {
  .parts {
    --chart-height: 16.5rem;
    --monitor-height: 15rem;
    --monitor-text: 1.5rem;
    grid-template-columns: repeat(2, minmax(0, 1fr));
  }
}
