/* It hangs from the top, so that its buttons stay under the pointer as it grows. */
.plans { width: 760px; margin-top: 16px; }
h2, h3 { margin: 0; color: inherit; }
h3 { font-size: 16px; }
p { margin: 8px 0; }
.about, .none { font-size: 13px; color: #82657a; }

[role=status] { font-weight: 700; }
.refused { color: #b3264f; }

.shelf { display: grid; margin: 0; grid-template-columns: repeat(auto-fill, minmax(200px, 1fr)); gap: 8px; outline: none; }
.none { grid-column: 1 / -1; padding: 20px; border: 2px dashed #5a3d5226; border-radius: 14px; text-align: center; }
.kept { display: grid; gap: 4px; padding: 8px 12px; border: 2px solid #5a3d521f; border-radius: 14px; }
.kept.shown { border-color: #ff9cb0; background: white; }

@media (width <= 800px) {
  .plans { padding-inline: 16px; }
}
