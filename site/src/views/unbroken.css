span { white-space: nowrap; }
