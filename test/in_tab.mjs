// What a script can call inside a tab. chromium.mjs runs this in each one, before the page.
export function fitHelpers() {
  window.pause = ms => new Promise(resolve => setTimeout(resolve, ms))

  // Gives what `find` finds, as soon as it finds anything.
  window.waitFor = async (find, { seconds = 240 } = {}) => {
    for (let tries = 0; tries <= seconds * 100; tries++) {
      const found = find()
      if (found) return found
      await pause(10)
    }

    throw new Error(`it waited ${seconds} s for ${find}`)
  }

  window.texts = selector => Array.from(document.querySelectorAll(selector), it => it.textContent)

  // The button or menu item with this label, if there's one that can be pressed.
  window.button = label => Array.from(document.querySelectorAll("button, [role=menuitem]"))
    .find(it => (it.ariaLabel ?? it.textContent.trim()) === label && !it.disabled)

  window.click = async label => (await waitFor(() => button(label))).click()

  window.nameField = () => document.getElementById("chime-name")

  window.rename = async name => {
    const field = await waitFor(nameField)
    field.value = name
    field.dispatchEvent(new InputEvent("input", { bubbles: true }))
  }

  // Gives the page its chimes, through the key that only earlier builds wrote. That holds plain
  // JSON, whereas the layout of today's save is Stet's own affair. The page reads it only until a
  // change has been saved, so a script that makes one needs a new profile for its next chimes.
  window.saveAsEarlierBuild = score => localStorage.setItem("chimes", JSON.stringify(score))
}
