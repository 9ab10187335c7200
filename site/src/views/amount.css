data { white-space: nowrap; }
