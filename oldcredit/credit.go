// Package oldcredit is the distributor's older way to credit returned books. It pays today's
// price for every copy, and checks only that the shop once ordered the title.
//
// It's kept, faults and all, to show what each shop would have been credited.
package oldcredit

import (
	"sort"
	"time"
)

// Order is one line of an invoice. Prices are in cents, and discounts in hundredths of a percent.
type Order struct {
	Date                time.Time
	Shop, Title         string
	ListPrice, Discount int64
	Free, FinalSale     bool
}

// Return is copies of one title that a shop sent back.
type Return struct {
	Date        time.Time
	Shop, Title string
	Copies      int64
}

// Line is the credit for one Return. It's all zero if the shop never ordered the title.
type Line struct {
	Ordered                     bool
	ListPrice, Discount, Amount int64
}

type account struct{ shop, title string }

// latest is a list price or a discount, as the orders so far have set it.
type latest struct {
	value          int64
	fromReturnable bool
}

// after takes in one more order, whose own list price or discount is value.
func (l latest) after(order Order, value int64) latest {
	// A gift says nothing about the price, and a remainder only stands in for a returnable sale.
	if order.Free || (order.FinalSale && l.fromReturnable) {
		return l
	}
	return latest{value, !order.FinalSale}
}

// Credit returns a Line for each Return. "Today" is the day of the return: it uses the title's
// latest list price up to that day, less the shop's latest discount on the title. Of two orders on
// one day, the one that's listed later is the latest.
//
// A final sale sets the list price only while no shop has paid for returnable copies of the title,
// and the discount only while this shop hasn't.
func Credit(orders []Order, returns []Return) []Line {
	listPrices := map[string]latest{}
	discounts := map[account]latest{} // Any order adds its account, even a free one.

	lines := make([]Line, len(returns))
	pending := byDate(len(orders), func(i int) time.Time { return orders[i].Date })
	for _, i := range byDate(len(returns), func(i int) time.Time { return returns[i].Date }) {
		sent := returns[i]
		for len(pending) > 0 && !orders[pending[0]].Date.After(sent.Date) {
			order := orders[pending[0]]
			pending = pending[1:]
			buyer := account{order.Shop, order.Title}
			listPrices[order.Title] = listPrices[order.Title].after(order, order.ListPrice)
			discounts[buyer] = discounts[buyer].after(order, order.Discount)
		}

		if shopsLatest, ordered := discounts[account{sent.Shop, sent.Title}]; ordered {
			price, discount := listPrices[sent.Title].value, shopsLatest.value
			each := price * (10000 - discount) / 10000
			lines[i] = Line{Ordered: true, ListPrice: price, Discount: discount, Amount: each * sent.Copies}
		}
	}
	return lines
}

// byDate returns the positions from 0 to count-1, earliest first. Ties keep their order.
func byDate(count int, date func(int) time.Time) []int {
	positions := make([]int, count)
	for i := range positions {
		positions[i] = i
	}
	sort.SliceStable(positions, func(a, b int) bool {
		return date(positions[a]).Before(date(positions[b]))
	})
	return positions
}
