.room { border-radius: 2%; cursor: crosshair; touch-action: none; user-select: none }
.tool-adjust, .tool-move { cursor: grab }
.tool-erase { cursor: pointer }
