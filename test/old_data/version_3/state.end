
641417282 6814 16 2 3787
