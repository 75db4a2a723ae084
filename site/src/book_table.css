.deadline { display: inline-flex; align-items: center; gap: .375rem }
