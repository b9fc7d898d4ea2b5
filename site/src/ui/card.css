.details { display: grid; gap: 12px; padding: 12px 16px 16px; overflow: auto; font-size: 13px; }
header { display: flex; align-items: center; justify-content: space-between; }
h2 { margin: 0; font-size: 20px; font-weight: 700; color: inherit; }
