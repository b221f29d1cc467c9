.alert { overflow-wrap: anywhere }
.no-room { margin: 0 }
