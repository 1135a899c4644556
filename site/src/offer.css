button { min-height: 2.75rem; font-size: 1rem }
