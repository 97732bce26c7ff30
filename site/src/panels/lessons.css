.set-out { width: 100%; margin-top: .9rem }
