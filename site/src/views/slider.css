input { touch-action: pan-y pinch-zoom }
input::-webkit-slider-thumb { box-sizing: border-box; width: 16px; pointer-events: none }

/* This is the part that would move the thumb to a finger. */
input::-webkit-slider-container { pointer-events: none }
