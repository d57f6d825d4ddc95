"""The JSON that the scripts send and expect."""


def order(order_id, quantity, side="bid", price=10):
    return {"order_id": order_id, "side": side, "price": price, "quantity": quantity}


BID = order(1, 5, "bid", 100)
ASK = order(2, 8, "ask", 101)


def add(sequence, added):
    return {"type": "add", "sequence": sequence, **added}


def modify(sequence, order_id, change):
    return {"type": "modify", "sequence": sequence, "order_id": order_id, "quantity_change": change}


def delete(sequence, order_id):
    return {"type": "delete", "sequence": sequence, "order_id": order_id}


def snapshot(instrument, sequence, orders):
    return {"instrument": instrument, "sequence": sequence, "orders": orders}


def ladder(count):
    """Order n is a bid of 1 at price n, from 0 up."""
    return [order(n, 1, price=n) for n in range(count)]


def receipt(status, sequence, session=0):
    return {"status": status, "session": session, "sequence": sequence}


def level(quantity, price=10):
    return {"price": price, "quantity": quantity}
