<svg xmlns="http://www.w3.org/2000/svg" viewBox="0 0 14 14" shape-rendering="crispEdges">
  <path fill="#a9a3c9" d="M6 5h2v2h4v2h-1V8H3v1H2V7h4z"/>
  <path fill="#ffd83d" d="M4 0h6v5H4z"/>
  <path fill="#22b04c" d="M0 9h5v5H0z"/>
  <path fill="#4f94f2" d="M9 9h5v5H9z"/>
  <path fill="#171327" d="M5 1h1v2H5zM8 1h1v2H8z"/>
</svg>
