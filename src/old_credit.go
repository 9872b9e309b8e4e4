// The Go side of old_credit.stet, which only converts between its types and oldcredit's.
package main

import (
	"time"

	"bookcredit/oldcredit"
)

func Credit(orders []Order, returns []ReturnRow) []OldLine {
	oldOrders := make([]oldcredit.Order, len(orders))
	for i, order := range orders {
		oldOrders[i] = oldcredit.Order{
			Date:      midnight(order.Date),
			Shop:      order.Shop,
			Title:     order.Title,
			ListPrice: order.ListPrice.Units(),
			Discount:  order.Discount.Units(),
			Free:      order.IsFree,
			FinalSale: order.IsFinalSale,
		}
	}

	oldReturns := make([]oldcredit.Return, len(returns))
	for i, sent := range returns {
		oldReturns[i] = oldcredit.Return{
			Date:   midnight(sent.Date),
			Shop:   sent.Shop,
			Title:  sent.Title,
			Copies: int64(sent.Copies),
		}
	}

	var lines []OldLine
	for _, line := range oldcredit.Credit(oldOrders, oldReturns) {
		lines = append(lines, OldLine{
			WasOrdered: line.Ordered,
			ListPrice:  MoneyFromUnits(line.ListPrice),
			Discount:   PercentFromUnits(line.Discount),
			Amount:     MoneyFromUnits(line.Amount),
		})
	}
	return lines
}

func midnight(date TimeDate) time.Time {
	return time.Date(date.Year, time.Month(date.Month), date.Day, 0, 0, 0, 0, time.UTC)
}
