.clickable { cursor: crosshair; }
