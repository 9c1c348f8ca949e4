.title { max-width: 10rem; overflow: hidden; text-overflow: ellipsis; white-space: nowrap }

@media (width < 500px) {
  .title { display: none }
}
