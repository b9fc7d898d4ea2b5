.fleet { display: grid; padding: 6px; }
.van { display: flex; align-items: center; justify-content: start; gap: 8px; padding: 1px 6px; border-radius: 12px; font-size: 12px; white-space: nowrap; }
.van:hover { background: #5a3d5212; }
.van span { overflow: hidden; text-overflow: ellipsis; }
.van :global(svg) { flex: none; box-sizing: content-box; width: 14px; height: 14px; padding: 3px; border-radius: 50%; background: var(--flavor); }

.about { font-size: 12px; color: #82657a; }
.call { display: flex; flex: 1; flex-wrap: wrap; align-items: baseline; justify-content: space-between; gap: 0 8px; }
