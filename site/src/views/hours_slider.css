span { display: contents }
input { width: 100% }
