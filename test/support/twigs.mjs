// The twigs that the scripts share. These win cellar 2.
export const secondAnswer = ["34,26 to 45,0", "44,44 to 65,56", "132,75 to 160,78"];

// A twig in the form that a save has it.
export function asSaved(twig) {
  const [x1, y1, x2, y2] = twig.match(/\d+/g).map(Number);
  return { from: { x: x1, y: y1 }, to: { x: x2, y: y2 } };
}
