.shield { position: fixed; z-index: 3; inset: 0; touch-action: manipulation }
