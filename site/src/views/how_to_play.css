h3 { font-size: 1.15rem }
