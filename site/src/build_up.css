.sum { padding-top: 0.75rem }
