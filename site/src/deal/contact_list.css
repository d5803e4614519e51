.weight { margin: 0; font-size: 0.8125rem }
.contacts > li { flex-wrap: nowrap; align-items: center; gap: 0.625rem }
