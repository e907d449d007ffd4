PPK1˚¶Í?q t»e˚N≥gè/ßr¯«ê’>a–v<C˜ô¢Ë9E´õßöƒcB%∑9