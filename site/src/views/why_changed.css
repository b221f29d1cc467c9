.sides { display: grid; grid-template-columns: repeat(2, minmax(0, 14rem)); gap: 0.75rem }
.sides label { grid-template-columns: minmax(0, 1fr) }
.sides select { text-overflow: ellipsis }
.gist { font-size: 1.15rem; overflow-wrap: anywhere }
