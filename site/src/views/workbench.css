.easel {
  display: grid;
  grid-template:
    "poses stage costumes" minmax(16rem, 1fr)
    "report report report" 13rem
    / 6.6rem minmax(0, 1fr) 6.6rem;
  gap: 0.5rem;
  height: 100%;
  padding: 0.5rem 0.75rem 0.75rem;
}

.below { display: grid; grid-template-columns: repeat(auto-fit, minmax(19rem, 1fr)); gap: 0.5rem }
.last { padding: 0.75rem }

@media (width < 1100px) {
  .easel {
    grid-template: "stage" min(115vw, 65vh) "poses" "costumes" / minmax(0, 1fr);
    height: auto;
  }
}
