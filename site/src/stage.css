#bay { outline: none; cursor: grab; touch-action: none; user-select: none }
#bay:active { cursor: grabbing }
