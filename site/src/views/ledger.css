.ledger :global(:is(th, td):last-child) { padding-inline-end: 12px }
