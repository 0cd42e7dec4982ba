// What a player does in the built game. A cell is written as its x and y, as in "3_-1".

// Places in the row of dinosaurs.
export const [hatchling, velafrons, hypacrosaurus, corythosaurus, stray] = [1, 2, 3, 4, 9]

// A passage of 5 in Corythosaurus, which is also the hatchling's answer.
export const passage = "0_0 1_-1 3_-1 5_-1 6_0"

export const pictureAt = place => `.levels [role=tab]:nth-child(${place})`

const sockets = cells => cells.split(" ").map(cell => `#cell_${cell} .socket`)

export const carve = (tab, cells) => tab.drag(...sockets(cells))
export const erase = (tab, cells) => tab.rightDrag(...sockets(cells))

export async function choose(tab, place) {
  await tab.scrollTo(0)
  await tab.click(pictureAt(place))
  await tab.waitFor(`${pictureAt(place)}[aria-selected=true]`)
}

// A stray has to be on show, with no tubes to lose. This returns as soon as the new one is drawn.
export function goToStray(tab, number) {
  return tab.run(async number => {
    const form = [...document.querySelectorAll(".stray-form")].find(one => one.checkVisibility())
    form.querySelector("input").value = number
    form.querySelector("input").dispatchEvent(new Event("input", { bubbles: true }))
    form.querySelector("button").click()
    do await new Promise(requestAnimationFrame)
    while (!document.querySelector(".story > p").textContent.startsWith(`Stray no. ${number},`))
  }, number)
}

export async function doStep(tab) {
  for (const button of [".ask", ".show", ".do"]) await tab.click(button)
}

// Asks for a hint and takes all its steps. It gives each hint's words, and how long it took to come.
export function followSteps(tab) {
  return tab.run(async () => {
    const hints = []
    for (let button = ".ask"; document.querySelector(button); button = ".show, .do") {
      const start = performance.now()
      document.querySelector(button).click()
      await new Promise(requestAnimationFrame)
      const words = document.querySelector(".verdict p").textContent
      hints.push({ words, milliseconds: Math.round(performance.now() - start) })
    }

    return hints
  })
}
