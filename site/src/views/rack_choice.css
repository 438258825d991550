select { width: 5.2rem; height: 1.75rem; min-height: 0; padding-block: 0; line-height: 1.6rem; }
