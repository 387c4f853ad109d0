.drag-area { position: absolute; inset: 0; overflow: hidden; touch-action: none; cursor: grab }
.drag-area:active { cursor: grabbing }

/* Not every browser lets the page undo a zoom, so she can pinch the picture until it's gone. */
.drag-area.zoomed { touch-action: pinch-zoom }

.stick {
  position: absolute;
  display: grid;
  place-items: center;
  width: 112px;
  height: 112px;
  translate: -50% -50%;
  border: 2px solid #fff5;
  border-radius: 50%;
  background: #0003;
}

.stick div { position: relative; width: 44px; height: 44px; border-radius: 50%; background: #fff9 }
