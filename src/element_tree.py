"""The Python side of element_tree.stet."""
import gc
from xml.etree import ElementTree

from stet import Element, Malformed

# Far deeper than any map, and shallow enough for Python's stack.
MAX_DEPTH = 200

# Trees have no cycles, and looking for them takes half of the time on a large map.
gc.disable()


def convert(element, depth):
    if depth > MAX_DEPTH:
        raise Malformed(f"elements are nested more than {MAX_DEPTH} deep")
    namespace, _, tag = element.tag.rpartition("}")
    return Element(
        namespace=namespace.removeprefix("{"),
        tag=tag,
        attributes=list(element.attrib.items()),
        text=element.text or "",
        tail=element.tail or "",
        children=[convert(child, depth + 1) for child in element],
    )


def parse(source):
    try:
        root = ElementTree.fromstring(source)
    except (ElementTree.ParseError, LookupError, ValueError) as error:
        # The last two are raised for an encoding that the parser doesn't have.
        raise Malformed(str(error)) from error
    return convert(root, 1)
