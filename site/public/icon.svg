<svg xmlns="http://www.w3.org/2000/svg" viewBox="0 0 32 32">
  <rect width="32" height="32" rx="6" fill="#1d3a39"/>
  <path d="M9 4h14v13H9z" fill="#fffdf6"/>
  <path d="M12 8h8M12 11h5" stroke="#b5301f" stroke-width="1.5"/>
  <path d="M6 15h20l3 13H3z" fill="#4f9a91"/>
  <path d="M9 20h15M8 24h17" stroke="#fffdf6" stroke-width="2.4" stroke-linecap="round" stroke-dasharray="0 4.7"/>
</svg>
