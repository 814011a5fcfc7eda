// Prices a shopping cart. 🛒
const prices = { tea: 450, mug: 1200, kettle: 3900 }

class Cart {
  constructor(country) {
    this.country = country
    this.items = new Map()
  }

  add(name, quantity = 1) {
    if (!(name in prices)) {
      throw new Error(`We don't sell ${name}`)
    }
    this.items.set(name, (this.items.get(name) ?? 0) + quantity)
  }

  remove(name) {
    const quantity = this.items.get(name)
    if (quantity > 1) {
      this.items.set(name, quantity - 1)
    } else {
      this.items.delete(name)
    }
  }

  subtotal() {
    let cents = 0
    for (const [name, quantity] of this.items) {
      cents += prices[name] * quantity
    }
    return cents
  }

  shipping() {
    if (this.country === 'NZ') {
      return this.subtotal() >= 5000 ? 0 : 600
    } else if (this.country === 'AU') {
      if (this.items.has('kettle')) {
        console.warn('Heavy parcel')
        return 3200
      }
      return 1500
    }
    return 2800
  }

  total() {
    return this.subtotal() + this.shipping()
  }
}

module.exports = { Cart }
