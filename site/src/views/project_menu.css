.title { max-width: 10rem; overflow: hidden; text-overflow: ellipsis; white-space: nowrap }
