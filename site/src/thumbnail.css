.thumbnail { display: block; width: 100%; height: 8rem }
