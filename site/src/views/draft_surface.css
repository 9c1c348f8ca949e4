svg { display: block; touch-action: none; user-select: none }
