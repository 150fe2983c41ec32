.tickets { display: grid; grid-template-columns: repeat(auto-fill, minmax(min(11rem, 46%), 1fr)); gap: 0.5rem; }

.ticket {
  display: grid;
  grid-template: 1fr auto / 2rem 1fr;
  gap: 0 0.5rem;
  padding: 0;
  overflow: hidden;
  border: 1px solid light-dark(#e2c999, #4d4652);
  border-radius: 0.6rem;
  background: light-dark(var(--cream), #34313a);
  text-align: left;
  white-space: normal;
  cursor: pointer;
}

.ticket:hover { border-color: var(--tram-red); }
.ticket[aria-current="true"] { box-shadow: 0 0 0 2px var(--foreground); }
.ticket strong { padding: 0.55rem 0.4rem 0 0; font: 700 0.98rem/1.2 var(--font-heading); }
.ticket small { padding-bottom: 0.5rem; color: var(--muted-foreground); }

.stub {
  display: grid;
  grid-row: span 2;
  place-content: center;
  place-self: stretch;
  border-right: 2px dotted var(--cream);
  background: var(--tram-red);
  color: #fff;
  font-weight: 700;
}

.is-delivered .stub { background: var(--level); }
