.finale { break-inside: avoid }
.finale h2 { padding: 4px 12px; border-bottom: 2px solid var(--ink); text-align: center }
.finale .caption { padding: 10px 14px; border-top: 2px solid var(--ink); border-bottom: 0; font-size: 1.1rem }
